// Attaches provisioning steps to an ONU's serial, and runs them once that unit is operational.

pub module

import ./core/serial as serials

pub type Serial = serials.Serial
pub type InvalidSerial = serials.InvalidSerial
