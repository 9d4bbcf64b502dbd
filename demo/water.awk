# Makes up 60 records, each with a fast result and a true one. One in ten is a water test, whose
# fast result is 30% low in the first 20.
BEGIN {
  for (n = 1; n <= 60; n++)
    if (n % 10) printf "S-%03d\tassay\t100\t100\n", n
    else printf "S-%03d\twater\t%s\n", n, (n <= 20 ? "0.42\t0.60" : "0.30\t0.30")
}
