# The whole evening, in four acts. Give it with a theater, in place of swan-lake.csv.

# What's under no heading is in every act.
point,the great lift,0,5,2.9

# Acts are in the order that they're first named, which this heading is only here to set.
act,Garden,Lake,Ballroom,Storm

# A heading lasts until the next. Each act may have its own backcloth, under the same name.
act,Garden
point,the toast,3,6,1.5
point,the pas de trois,-1,3.5,0.1
panel,fountain,-4.6,5.2,0,-3.6,5.6,1.2
panel,backcloth,-9,7.8,0,9,7.8,9

# These are in two acts.
act,Lake,Storm
point,Odette's pointe work,0,4,0.1
point,Rothbart on the crag,-3,9,5
panel,reeds,-4.6,5.2,0,-3.3,5.6,0.7
panel,willow,4.9,5,0,6,5.4,6
panel,backcloth,-9,10,0,9,10,9

act,Lake
point,the cygnets' feet,-2,6.5,0.1
point,Odette's entrance,4.2,7.5,1.4
point,Siegfried's aim,-4.4,3,1.5

act,Ballroom
point,the throne,-3,5.5,1.5
point,Odile's fouettés,0,3,0.1
panel,backcloth,-9,6.6,0,9,6.6,9

act,Storm
point,the leap into the lake,2,9,3
lamp,lightning,-7.2,8.5,5
