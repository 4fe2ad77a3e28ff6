# A room with a patterned border, a field, a central panel and two pillars.
# Where rectangles overlap, the later line wins, so this goes from the walls inward.
corners: rows 1-36, columns 1-48
ends: rows 1-36, columns 5-44
sides: rows 5-32, columns 1-48
field: rows 5-32, columns 5-44
panel: rows 12-25, columns 18-31
kkk?kk?k?k??kkkkkkkkk?kkkkkkkkkkk??kkkkkkkkkkkkk
krr??????rrraarrraarrr?arrraar?raa?rraar?raakrrk
kr???????a?rraarrra?rrraarrr??rrr??rrr?arrrakrrk
kk???????kkkk?kkkkkkkkkkkkkkkkkkkkk??kkkkkkkkkkk
kt???????wwwzzwwwwzzwwwwzzwwwwzzwww?zzwwwwzzkatk
kt???????wwzb?zw?zbbzwwzbbzwwzbbzwwzbbzwwzbbkttk
ka???????wwzbbzwwzbbzwwzbbzwwzb?zw?zbb?wwzbb?tak
kaa???????ww?zww?w?zwwwwzzwwww?zwwwwzzw?w?zzkaak
ktakswwwwsswww?s?www?sswwwwsswwwwsswrw?sswww?a?k
??tkswwwwsswwwws?wwwwsswwwwsswwww?swwwwssww?kttk
k?tk?wzzwwwwzzwww?zzwww??zwwwwzzwwwwzz?wwwzzktak
kaakwzbbzww??bzwwnnn?nnnnnnnnnnbzww?bbzwwzbbkaak
ktakw?bbzww?bbzwwnnwwwwnnwwwwnnbzww?b?zwwzbbkatk
?ttkwwzzwwwwzzw??nwnw?hnnhwwnwnzwwwwzz?wwwzzkttk
k?tksww?wsswwwwssnw?nhwrrwh?wwnwwsswwwwsswwwktak
kaaksww??sswwwwssnw?hnrrr?nhwwnwwssw?wwssww?kaa?
??akwwzzwwwwzz?wwnw?wrrhhrrwhwnzwwwwzzw?wwz??atk
ktt??zbbz..zbbzwwnnnrrhhhhrrnnnbzwwzb..wwzbb?ttk
katkwzbbz..zbbzwwnnnrr?hhhrrnn?bzww?b..wwzbbktak
kaakww?zwwwwzz?wwn?hwrrhhrrwhwnzwww?zzwwwwzzkaak
ktakswww?ss?wwwssnwwhnrr?rnhwwnwwssw?ww?s?wwk?tk
kttkswwwwsswww?ssnwwnhwrrwhn??????swwwwsswwwkttk
katkwwzzw?wwzzwww??nwwhnnhw?????????zzwwww?zktak
?aakwzbbzw?zbb?w?nnwwwwnnw???????????bzww?bbkaak
ktakwzbbz?wzbbzwwnnnnnnnnn????????????zwwz??katk
?ttkww?zwwwwz?wwwwzz??wwz?????????????wwwwzzk?tk
?atk?wwwwsswwwwsswww?ssww?????????????wsswwwktak
kaakswwwwsswwwwsswwwwssww?????????????wsswwwkaak
ktakwwzzwwwwzzww?wzzwwwwzz???????????zwwwwzzkatk
kttkwzbbz?wz?bzwwzbbzwwzbb???????????bzwwzbbkttk
ka?kwzbbzwwzbb?wwzbbz??zbbz?????????bbzwwzbbktak
kaakw?zzwwww?zwwwwzzw?ww?zwww?????wwzzwwwwzzkaak
kkkkkkkkkkkkkk?kkk?k?kkkkkkkkkkkkkkkkkk?kkkkkkkk
krrkar?r?arrra?rrraarrraa??raa?rr?arrr?arrr?krrk
krr??rr?arrra?rrraarrraarrraar?raarrraarrraakrrk
?kkkkk?kkkkkkkkkk?kkkkkkkkkkkkkk?kkkkkkkkkkkkkkk
