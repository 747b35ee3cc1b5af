// The tune that's being worked on.
import ./round { Round }
import ./songbook { Song }

pub var tune = Song.evensong.tune()
pub live round = Round(@tune)
