0:00:00.000  the sky:
               body    kind    round trip   bandwidth   slots  in flight
               pip     moon            5s  1,360 kB/s  20,000          0
               tallow  moon           15s    340 kB/s  15,000          0
               ochre   planet         60s     85 kB/s  15,000          0
               vesper  planet        120s     34 kB/s  12,000          0
               thule   planet        240s     17 kB/s  12,000          0
0:00:02.501  wrote memo via pip tallow: 12 bytes, CRC 26402779
0:01:02.520  wrote poem via pip vesper thule: 37 bytes, CRC 8de324f4
0:03:50.340  wrote atlas via thule thule thule: 100,000 bytes, CRC d86ee1f2
0:03:50.340  the longest cut that each file outlasts:
               file   echoes  any time  right now  over the next 4 minutes (█ is 240s)
               atlas   1,173      160s     232.2s  ▇▇▇▇▆▆▆▆▆▅▅▅▅▅▇▇▇▇▆▆▆▆▆▅▅▅▅▇▇▇▇▆▆▆▆▆▅▅▅▅
               memo        2      2.5s     9.661s  ........................................
               poem        3       60s     72.18s  ▂▂▂▇▇▇▇▇▆▆▆▆▆▅▅▅▅▅▄▄▄▄▄▃▃▃▃▃▂▂▂▂▂▃▃▃▃▃▂▂
0:03:50.340  POWER OFF
0:04:40.340  POWER ON, after 4 echoes arrived in the dark
0:04:40.340  the station's directory, which it's still rebuilding:
               no files
0:06:10.340  the station's directory, which it's still rebuilding:
               file     bytes  blocks        copies  state
               atlas  100,000     391  391 of 1,173  listening for more
               poem        37       1        2 of 3  listening for more
0:08:40.340  directory rebuilt, with 2 whole files
0:08:40.340  replenished 2 copies
0:08:40.340  can't read memo: it's lost
0:08:45.020  read poem: 37 bytes, CRC 8de324f4: "The moon repeats whatever she is told"
0:09:10.340  read atlas: 100,000 bytes, CRC d86ee1f2
0:09:10.340  a flare garbles 1 echo on the path to vesper
0:14:10.340  a cut of 10s is coming at 0:14:40.340
0:14:40.340  POWER OFF
0:14:50.340  POWER ON, after 2 echoes arrived in the dark
0:14:50.340  the cut interrupted the write of poem
0:18:50.340  directory rebuilt, with 2 whole files
0:19:10.360  replenished 3 copies
0:20:02.520  read poem: 27 bytes, CRC fbfd0adf: "The planets take their time"
0:20:02.520  the longest cut that each file outlasts:
               file   echoes  any time  right now  over the next 4 minutes (█ is 240s)
               atlas   1,173      160s    220.02s  ▇▇▆▆▆▆▆▅▅▅▅▅▇▇▇▇▆▆▆▆▆▅▅▅▅▇▇▇▇▆▆▆▆▆▅▅▅▅▇▇
               memo               lost       lost
               poem        3       60s    127.84s  ▄▄▃▃▃▃▃▂▂▂▂▂▃▃▃▃▃▂▂▂▂▂▇▇▇▇▇▆▆▆▆▆▅▅▅▅▅▄▄▄
0:20:02.520  end: 4,996 echoes caught, 1 garbled, 6 missed in the dark, 6 copies replaced
