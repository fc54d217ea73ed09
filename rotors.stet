// Routes tokens through a network by having each node use its exits in turn.

pub module

import ./network

pub type Network = network.Network
pub type Node = network.Node
pub type Role = network.Role
pub type NetworkError = network.NetworkError
