# A floor of stars. Two of its squares were once replaced with the wrong stone.
hhrw?t?twwrhhhrwwtttwwrh?hrwwtttwwrhh
hrrrww?wwrrrhrrrwwtwwrrrhr?rwwtwwrrrh
rrrr?wnwrrrrrrrrrwnwrrr?rrrr?wnwrr?rr
wrrwwnnnww?rwrrw?nnnwwrrw?????nn?wrr?
wwrwnnnn???????wnnnnnwr????????nnwrww
twwnnh????????wnnhhhnnw????????hnnwwt
ttnnn???????????nhwhnnnt???????hnnntt
twwnn???????????nhhhnnww?????hhhnn?wt
wwrw?????????????nnnnwrww???n?nnnwrww
wrrww???????????wn?nwwrrwrr?wnnnwwrrw
rrrr????????????rwnwrrrrrrr?rwnwrrrrr
hrrrw???????????ww?wwrrrhrrrwwtwwrrrh
h?rwwt??????????wtttwwrhh?rwwtttwwr?h
hrrrw??????????rwwtwwrtrhrrrwwtwwrrrh
rrrrr?nwr?????rrrwnwrrrrrrrrrwnwrrrrr
wrrwwnnn?wrrwrrwwnnnwwrrwrrwwnnnww?rw
w?rwnnnnnwrww?rwnn?nn?rwwwrwnnnnnwrww
twwnnhhhnnwwtwwnnhhhnnwwtwwnnhhhnnwwt
ttnnnhwhnnnt?tnnnh?hnnntttnnnhwhnn?tt
twwn?hhhnnwwtww?nh?h??ww?wwnnhhhnnwwt
wwrwnnnnnwrwwwrwnnnnnwrwwwrwnnnnn??ww
w?rwwnnnwwrrwrrwwnnnww?rwrr?wnnn?????
rrr?rwnwrrrrrrrrrwnwrrrrrrrrr?n??????
hrrrwwtwwrrrh?rnwwtwwr?r?rrr?????????
hhrw??ttwwrhhh??wtttwwrhhhrw?????????
hrr???twwrrrhrrrwwtwwrrrhrr??????????
rr??????rrrrrrrrrwnwrrrrrr???????????
w???????wwrrwrrwwnnnwwrrwrr??????????
wwr????nnwrwwwrwnnnnnwrwwwr??????????
tw?????hn?wwtwwnnhhhnn?wtww??????????
ttnn?hwhnnntttnnnhwhnnnttt???????????
