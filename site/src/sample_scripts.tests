// The scripts that several files of tests paste.

// It has every kind of text line, and one of its four balloons is unfinished.
pub const lighthouse = """
  THE LIGHTHOUSE
  PAGE FOUR (two panels)
  Panel 1. A dark stair.
  Note to artist: keep it murky.
  1. CAPTION: Midnight.
  2. JONAS: Mara? It's 12:05 (I think): late.
  3. SFX: KREEEK
  Panel 2
  4. MARA (off, faint):
      Down here...
      mind the step.

  Jonas lifts the lamp.
  PAGES 6-7
  GUARD 2 (Radio, shouting): Get out!
  """

// It has two lines that are alike, and some that only look like a heading or a cue.
pub const awkward_script = """
  Panel 3
  MARA: No.
  MARA: No.
  JONAS: Read it.
  Page one says AT 10:30

  McCOY: Hello.
  MARA:
  page twenty-two: dawn
  ÉLODIE (cont'd): Oui.
  """

// Each of its six balloons has a direction, and only the last is named by that alone.
pub const directed_script = """
  PAGE TWO
  JONAS (OFF): Mara?
  MARA (whisper): In here.
  MARA (thought): He sounds scared.
  JONAS (CONT'D): Say something!
  MARA (thinking, off): Not yet.
  GUARD (radio): Report.
  """

pub const jonas_and_mara_script = "PAGE TWO\nJONAS (OFF): Mara?\nMARA (whisper): In here."
pub const guards_script = "PAGE NINE\nGUARD: One.\nGUARD: Two.\nGUARD: Three."
