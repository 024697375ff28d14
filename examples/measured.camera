# The sports camera at 29.97 fps, with the sizes of 30 invented test pictures for each scene.
buffer 1 GB
frame-rate 29.97 fps
ticks-per-frame 4
burst 200 frames
confidence 99%
target 100 frames
grain 1 MB

scene plain
  shot 19607774 B
  shot 18779840 B
  shot 20873686 B
  shot 18233353 B
  shot 20395100 B
  shot 19771185 B
  shot 18103620 B
  shot 20286268 B
  shot 17887360 B
  shot 20017799 B
  shot 18211182 B
  shot 18380207 B
  shot 19985783 B
  shot 21798150 B
  shot 18612402 B
  shot 19165183 B
  shot 20770159 B
  shot 22789979 B
  shot 20558907 B
  shot 19886224 B
  shot 23184612 B
  shot 17989058 B
  shot 22009300 B
  shot 19466129 B
  shot 18740504 B
  shot 18572780 B
  shot 19545214 B
  shot 21730977 B
  shot 18948141 B
  shot 20577253 B

scene detailed
  shot 33028097 B
  shot 30490098 B
  shot 32078286 B
  shot 27241231 B
  shot 27183596 B
  shot 29059149 B
  shot 33500026 B
  shot 30962881 B
  shot 30013185 B
  shot 32459443 B
  shot 31189824 B
  shot 29897076 B
  shot 34984253 B
  shot 33721471 B
  shot 29419018 B
  shot 32345438 B
  shot 31858587 B
  shot 36312164 B
  shot 34099447 B
  shot 29799481 B
  shot 39132052 B
  shot 28073314 B
  shot 30880198 B
  shot 34462171 B
  shot 28486941 B
  shot 31516198 B
  shot 26771039 B
  shot 33358402 B
  shot 34562956 B
  shot 32331238 B

card fast
  speed 450 MB/s
  writes-for 3 s
  pauses-for 100 ms

card budget
  speed 170 MB/s
  writes-for 1.5 s
  pauses-for 250 ms
