// Finds the tides at which a boat can reach each landing of a canal network.

pub module

import ./src/boat
import ./src/job
import ./src/legs
import ./src/levels
import ./src/network
import ./src/planner
import ./src/tides
import ./src/times

pub type Height = levels.Height
pub type Level = levels.Level
pub type Levels = levels.Levels
pub type Band = levels.Band
pub type Scale = levels.Scale

pub type JunctionId = network.JunctionId
pub type CanalId = network.CanalId
pub type Canal = network.Canal
pub type Landing = network.Landing
pub type Network = network.Network
pub type NetworkError = network.NetworkError

pub type Boat = boat.Boat

pub type Reading = tides.Reading
pub type TideTable = tides.TideTable
pub type TableError = tides.TableError
pub type FillError = tides.FillError

pub type Planner = planner.Planner
pub type PlanError = planner.PlanError
pub type Route = planner.Route
pub type Leg = legs.Leg
pub type Window = times.Window
pub type Arrival = planner.Arrival

pub type Stop = job.Stop
pub type Job = job.Job
pub type JobError = job.JobError
pub type Offer = planner.Offer
pub type Plan = planner.Plan
pub type Visit = planner.Visit
pub type Refusal = planner.Refusal

// No call takes or returns these two. The claims on `plan_job` describe every possible plan by its
// timetable, so you only need them to write claims of your own that build on those.
pub type Timetable = planner.Timetable
pub type TripTimes = planner.TripTimes
