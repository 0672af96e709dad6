tile,batch_g,Feldspar,Silica,Whiting,Kaolin,result,notes
1,100.0,0.0,45.6,32.3,22.1,bad,dry
2,100.0,0.2,37.1,31.7,31.0,,cracked in the kiln
3,100.0,5.6,41.7,27.4,25.3,bad,
4,100.0,7.0,36.0,25.0,32.0,bad,
5,100.0,9.4,45.8,26.5,18.3,bad,
6,100.0,10.4,33.0,30.4,26.2,bad,
7,100.0,11.6,38.5,31.0,18.9,bad,
8,100.0,14.5,35.0,20.7,29.8,bad,
9,100.0,15.5,41.9,22.0,20.6,bad,
10,100.0,17.1,34.3,25.5,23.1,good,glossy
11,100.0,17.4,27.2,28.1,27.3,bad,
12,100.0,18.9,37.3,30.1,13.7,bad,
13,100.0,20.6,43.4,22.5,13.5,bad,
14,100.0,22.1,30.4,29.3,18.2,bad,
15,100.0,22.2,33.2,18.0,26.6,bad,
16,100.0,24.6,36.3,23.5,15.6,good,
17,100.0,24.9,27.4,23.8,23.9,bad,
18,100.0,27.0,33.4,29.4,10.2,bad,
19,100.0,28.7,34.2,17.4,19.7,bad,
20,100.0,30.6,28.1,25.9,15.4,bad,
21,100.0,30.9,38.6,20.7,9.8,bad,
22,100.0,31.1,21.6,25.6,21.7,bad,
23,100.0,32.9,27.1,19.0,21.0,bad,
24,100.0,35.2,31.8,24.6,8.4,bad,
25,100.0,35.8,32.9,17.2,14.1,bad,
26,100.0,38.6,24.9,23.2,13.3,good,
27,100.0,40.7,26.0,15.5,17.8,bad,
28,100.0,43.1,31.1,17.7,8.1,bad,
29,100.0,47.2,19.4,17.8,15.6,bad,
30,100.0,50.6,25.0,15.9,8.5,bad,
