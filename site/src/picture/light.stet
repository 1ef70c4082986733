// The scenery is painted in two lights, and the page fades from one to the other through the day.
import ../rules/point { Point }
import ./color { Color, rgb }

pub data Light {
  zenith: Color,
  horizon: Color,
  sea: Color,
  sunshine: Color,
  shade: Color,
  sun: Point,
  // This is -1 if the sun is on the left, and 1 if it's on the right.
  side: F64,
}

pub const morning = Light {
  zenith: rgb(0x4f86bd),
  horizon: rgb(0xe4eef0),
  sea: rgb(0x5c93b5),
  sunshine: rgb(0xfff6e6),
  shade: rgb(0x5c6490),
  sun: Point { x: 140.0, y: 120.0 },
  side: -1.0,
}

pub const evening = Light {
  zenith: rgb(0x3a2a63),
  horizon: rgb(0xffa35c),
  sea: rgb(0x7a4a78),
  sunshine: rgb(0xffc088),
  shade: rgb(0x543c78),
  // It has just set, so that the fade never shows two suns.
  sun: Point { x: 930.0, y: 328.0 },
  side: 1.0,
}
