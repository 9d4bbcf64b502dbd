# Makes up 120 records. The standard's area has a fraction in the second 20.
BEGIN {
  for (n = 1; n <= 120; n++)
    printf "S-%03d\tassay\t%.1f\t%s\n", n, 190 + n * 37 % 200 / 10, (n > 20 && n <= 40 ? "200.5" : "200")
}
