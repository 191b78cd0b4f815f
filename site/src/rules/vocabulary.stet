// Things that someone might want to tell the sea.
pub const messages: List<Text> = [
  "ahoy", "amber", "anchor", "apple", "ashore", "awake", "baker", "basin", "beacon", "bell",
  "berry", "boat", "bread", "bring", "broken", "butter", "cabin", "calm", "candle", "cargo",
  "castle", "cider", "cloud", "come", "compass", "coral", "dance", "dawn", "depart", "dinner",
  "dolphin", "dream", "drift", "dusk", "east", "echo", "eel", "ember", "feast", "ferry", "fire",
  "fish", "flood", "fog", "friend", "frost", "garden", "ghost", "gold", "gull", "harbor",
  "harvest", "hello", "help", "heron", "home", "honey", "hope", "hurry", "island", "kelp",
  "kettle", "kind", "kiss", "kite", "lagoon", "lake", "lamp", "land", "lantern", "late", "lemon",
  "letter", "love", "lunch", "market", "melon", "mist", "moon", "more", "music", "night", "north",
  "oar", "ocean", "olive", "onion", "open", "otter", "oyster", "paper", "party", "pearl", "pie",
  "pilot", "pirate", "please", "poem", "potato", "promise", "rain", "reed", "return", "river",
  "rope", "rose", "safe", "sail", "sailor", "salmon", "salt", "sand", "seal", "secret", "send",
  "shell", "ship", "silver", "sing", "sister", "sleep", "snow", "soon", "sorry", "soup", "south",
  "spring", "star", "stay", "stone", "storm", "sugar", "summer", "sunset", "supper", "swim",
  "tea", "thanks", "thunder", "tide", "today", "tonight", "tulip", "turtle", "visit", "wait",
  "water", "wave", "welcome", "west", "whale", "wind", "winter", "wish", "wonder",
]

pub const village_names: List<Text> = [
  "Backchat", "Banter", "Blarney", "Bygones", "Chortle", "Cobblers", "Dither", "Drivel", "Flannel",
  "Gasbag", "Guffham", "Hogwash", "Idle Talk", "Jabberton", "Keyhole", "Long Story", "Mumbleby",
  "Parley", "Piffle", "Quibble", "Rigmarole", "Say-So", "Tall Tale", "Tidbit", "Twaddle", "Waffle",
  "Whisperby", "Word End", "Yammer",
]
