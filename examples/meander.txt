# A Greek key border, in the potter's own colors.
r = #8c2f22
a = #e9c58f
kkkkk???????kkkkkkkkkkkkkkkkk?kkkkkkkk?k
aaaaa?????????aaaaaaaa?aaaaaa?aaaaaaaa??
rrrrrr???????rr?rrrrrrra?rrrrrrarrrrr???
raaaaa???????araraaaaararaaaaararaaa????
rarrr?????????rararrrara??rrr?rararr????
raraaa??????aarara?aa?????ra?arararaa???
rarrrrra??rrrrrararrr???????rrrararrrrr?
raaaaaaa?aaaaaaaraa??????????aaaraaaaaaa
rrrrrrrrrrrrrr?rrrrr??????????rrrrrrrrrr
aaaaaaaaaaaaaaaaaaaa?????????aaaaaaaaaaa
kkkkkkkkkkkkkkkkkkkk?????????kkkkkkkkkk?
