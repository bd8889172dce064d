# squaring
A Stet package that straightens a roughly traced outline, within a limit on how far its corners move.
