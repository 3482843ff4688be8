// What an engineer says of one node: its starting reading, and its fault if it has one.
import ./fault { Fault }
import ./reading { Reading }

pub data Sensor { reading: Reading, fault: Fault? = none }
