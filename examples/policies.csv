name,soft,hard,grace,recovery
classic,10G,15G,7d,0
steady,10G,15G,7d,2d
strict,10G,12G,1d,2d
roomy,12G,20G,3d,12h
