# Water Sampler Cartridge Planner

An HTTP service that tells unattended water samplers when to spend their few filters.
