# An assay, in percent of the label claim: the sample's peak area over the standard's.
BEGIN { FS = "\t" }
{ printf "%s\t%.2f\n", $1, 100 * $3 / $4 }
