# seat,SECTION,NAME,X,Y,Z
seat,Stalls,A1,0,-2,-0.1
seat,Stalls,B1,-2,-6,1
seat,Stalls,B2,2,-6,1
# panel,NAME, and two opposite corners
panel,stage lip,-9,0,-1,9,0,0
# lamp,NAME,X,Y,Z
lamp,boom,10,10,2
# curtain,NAME, two opposite corners, and the X of each end of its track
curtain,right leg,4.5,2,0,8.5,2,8,2,12
