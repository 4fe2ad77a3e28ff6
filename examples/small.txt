abcabcabcabc
defd?fdefdef
abcabcaxcab?
de?defdefdef
