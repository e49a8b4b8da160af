// The magpie's memory of a completed trade.
import json { Json }
import ./food { Reward }
import ./looks { Look }

// Either she took the first offer, or she held out, and then was or wasn't offered more.
pub type Haggle = first_offer | raised | stood_firm

pub data Trade { trinket: Size, look: Look, reward: Reward, haggle: Haggle = :first_offer }

pub Haggle is Json
pub Trade is Json

// A reward this good tells her that there's more where that came from.
pub fn is_generous(reward: Reward) -> Bool { reward >= 3 }
