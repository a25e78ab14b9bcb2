sku,family,category,color,size,barcode
OX-KIR-S,Oxford,Gömlek,Kırmızı,S,8690000000012
OX-KIR-M,Oxford,Gömlek,Kırmızı,M,8690000000029
OX-KIR-L,Oxford,Gömlek,Kırmızı,L,8690000000036
OX-MAV-S,Oxford,Gömlek,Mavi,S,8690000000043
OX-MAV-M,Oxford,Gömlek,MAVİ,M,
OX-MAV-L,Oxford,Gömlek,Mavi,L,8690000000050
KT-BEJ-S,Keten,Gömlek,Bej,S,8690000000067
KT-BEJ-M,Keten,Gömlek,Bej,M,
KT-BEJ-L,Keten,Gömlek,Bej,L,
CH-HAK-L,Chino,Pantolon,Haki,L,8690000000074
CH-HAK-XL,Chino,Pantolon,Haki,XL,8690000000081
