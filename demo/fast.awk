# The same assay, with a bug: it drops the fraction of the standard's peak area.
BEGIN { FS = "\t" }
{ printf "%s\t%.2f\n", $1, 100 * $3 / int($4) }
