# Patch Ring Promoter

An HTTP service that moves software patches through rings, which are widening groups of machines.
