// Takes routers out of service without dropping traffic, and without stranding a site.

pub module

import ./network
import ./stranding

pub type Network = network.Network
pub type InvalidNetwork = network.InvalidNetwork
pub type Router = network.Router
pub type Site = network.Site
pub type Uplink = network.Uplink
pub type Session = network.Session
pub type Stranding = stranding.Stranding
