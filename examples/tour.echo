# Three files take three routes, and then the power fails.
sky
write memo "Feed the cat" via pip tallow
write poem "The moon repeats whatever she is told"
fill atlas 100kB via thule thule thule
outlast

# This is too long for the moons, but the planets' echoes are still on their way.
cut 50s
list
wait 90s
list
read memo
read poem
read atlas

# A flare ruins one copy of the poem, and the station replaces it.
flare vesper
wait 5m

# An overwrite is cut short, but enough of it has left to outlast the cut.
cut 10s in 30s
write poem "The planets take their time"
read poem
outlast
