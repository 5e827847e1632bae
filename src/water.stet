// The water that the rotor turns in.
import ./quantity { Positive }

pub data Site { density_kg_m3: Positive }
