// Takes routers out of service without dropping traffic, and without stranding a site.

pub module

import ./network
import ./plans
import ./schedule
import ./window
import ./stranding

pub type Network = network.Network
pub type InvalidNetwork = network.InvalidNetwork
pub type Router = network.Router
pub type Site = network.Site
pub type Uplink = network.Uplink
pub type Session = network.Session
pub type Stranding = stranding.Stranding
pub type Plan = plans.Plan
pub type Refusal = plans.Refusal
pub type Stage = window.Stage
pub type Drained = window.Drained
pub type Outcome = window.Outcome
pub type WindowId = schedule.WindowId
