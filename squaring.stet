// Straightens a roughly traced outline, within a limit on how far its corners move.

pub module
