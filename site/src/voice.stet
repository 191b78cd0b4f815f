// Lets the mouth speak aloud, if the player has asked it to.
import browser
import storage

pub port Voice {
  say(word: Str)
}

pub data BrowserVoice {}

pub BrowserVoice is Voice {
  fn say(self, word: Str) {
    if not window.supports("speechSynthesis") { return }
    utterance = SpeechSynthesisUtterance(word)
    utterance.rate = 0.8
    window.speech_synthesis.cancel()
    window.speech_synthesis.speak(utterance)
  }
}

live setting = storage.slot("voice", false)
pub live is_on = @setting.value

pub fn toggle() { @setting.set(not @is_on) }

pub fn repeat(word: Str) {
  if @is_on { Voice.say(word) }
}
