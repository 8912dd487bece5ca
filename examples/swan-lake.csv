# The ballet: what goes to every theater.
# x runs to the audience's right, y runs upstage from the stage's edge, and z is height, in meters.

# point,NAME,X,Y,Z
point,Odette's pointe work,0,4,0.1
point,the cygnets' feet,-2,6.5,0.1
point,Odette's entrance,4.2,7.5,1.4
point,Siegfried's aim,-4.4,3,1.5
point,the great lift,0,5,2.9
point,Rothbart on the crag,-3,9,5

# panel,NAME, and two opposite corners of an upright rectangle
panel,reeds,-4.6,5.2,0,-3.3,5.6,0.7
panel,willow,4.9,5,0,6,5.4,6
panel,backcloth,-9,10,0,9,10,9
