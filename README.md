# fdr
Sets the significance threshold for each test in an unending series, by the online rules LORD and SAFFRON.
