// The reference: the note whose pitch is given, and which is tuned first.
import ./keyboard { Note }

pub type Hertz = F64 where 20.0 <= it <= 20_000.0  // what can be heard

// The frequency is the note's in the octave from middle C upward.
pub data Reference { note: Note, hertz: Hertz }

pub const concert_pitch = Reference { note: 9, hertz: 440.0 }
