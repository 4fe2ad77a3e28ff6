# A medallion that turns but doesn't repeat.
nn?nnnnnn?nnnnnnnnnnnnn?n
nc?ccw?ww?wwwwwwwwwwc??cn
ncccwwwwwwbwwwwwwwwwwcc?n
n?cwwwwbbbbbb?wwccwwwwccn
ncwwwwww?wwwbbbwwccwwwwcn
nwwwwwwc?cwwwbbwwccwwwwwn
nwwwcc?cccccwwbbwwcwwwwwn
nwwc?????wwcc?wbw?ccwbwwn
nwwc??????ww??w?bwccwbwwn
??w?????bbbbwcwbwwccwbwwn
nwwwb??w?wwbwcwbwwcwwbbwn
nww?bbwwccchhhbbwccwwbw?n
nwwbbwwccwwhhhwwcc??bbww?
nwwbwwccwbbhhhc?c?w?????n
nwbbw?cwwbwcwbww?????????
nwwbwccwwbwcwb???????????
?wwbw?cwbbwccw???????????
nwwbwccwwbwwcc???????????
?wwwwwcwwbb?wc???????????
nwwwwwccwwbbww???????????
ncwwwwccwwbbb????????????
nccww?wccwwwb????????????
ncccwwwwwwwwww???????????
ncc?cwwwwwwwwww??????????
nnnnnnnnnnnnnnnn?????????
