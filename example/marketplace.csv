listing,page,color,size,barcode
L1,P1,Red,36,8690000000012
L2,P1,Red,38,8690000000029
L3,P1,Red,40,8690000000036
L4,P1,Blue,36,8690000000043
L5,P1,Blue,38,
L6,P1,RED,38,
L7,P2,Beige,36,8690000000067
L8,P2,Beige,38,
L9,P3,Khaki,36,8690000000074
L10,P3,Khaki,38,8690000000081
L11,P3,Blue,40,8690000000050
