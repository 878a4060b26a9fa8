// Keeps the notes that the page plays, so that sound can be tested without Chromium.
import ../speaker { Speaker }

pub shared type FakeSpeaker { pub notes: List<F64> = [] }

pub FakeSpeaker is Speaker {
  fn play(edit self, frequencies: [F64]) { @notes.extend(frequencies) }
}
