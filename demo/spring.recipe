# The look for the spring catalog
brighten 25
warm 20
contrast 30
mute 20
