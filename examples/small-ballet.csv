# point,NAME,X,Y,Z
point,Odette's feet,0,5,0.05
point,the great lift,0,5,2.9
