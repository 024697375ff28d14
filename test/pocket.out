Bursts of 5 frames at 10 fps, with a buffer of 40 MB

Scene plain, card budget
Frame  First delayed  None delayed yet
  1-5             0%              100%
 none           100%

Scene detailed, card budget
Frame  First delayed  None delayed yet
  1-2             0%              100%
    3        3.1250%          96.8750%  ###
    4       18.7500%          78.1250%  #######################
    5       23.7305%          54.3945%  ##############################
 none       54.3945%

Scene     Card    Count  Reaches 4
plain     budget      5       100%
detailed  budget      3   78.1250%

Advertised count at 90% confidence: 3 frames
Extra memory to advertise 4 frames: 10 MB, for a buffer of 50 MB

Caution: card budget has a spell that averages fewer than 10 ticks
Bursts may be shorter than shown, so raise ticks-per-frame to 5 or more
