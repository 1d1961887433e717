// All that a person has entered, as one value.
import json { Json }
import ./model/variables { Choice }

pub data Draft { formula: Text = "", rows: Text = "", choices: Map<Text, Choice> = Map() }
pub Draft is Json
