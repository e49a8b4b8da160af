// The magpie's memory of a completed trade.
import json { Json }
import ./food { Reward }
import ./looks { Look }

pub data Trade { trinket: Size, look: Look, reward: Reward }
pub Trade is Json
