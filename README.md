# Nobody Missed a Note

A backstage mystery for the terminal, in which the witnesses tell time only by the music.
