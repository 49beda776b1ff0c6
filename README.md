# onu
A Stet package that attaches provisioning steps to an ONU's serial, and runs them once that unit is operational.
