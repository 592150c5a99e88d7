// The game that's being played.
import ./floors { floors }
import ./night { Night }

pub var level = 0
pub live floor = floors[@level]
pub var night = Night(floors[0].plan)
