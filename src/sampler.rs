//! The fleet's sampling state. It uses only Rust's standard library, and sampler.stet declares
//! what the planner may ask of it.

// The build writes this module, which has the types of sampler.stet.
mod stet;

use std::cmp::Reverse;
use std::collections::{BTreeMap, BTreeSet};
use stet::{Aircraft, Hours, Inspection, Standing};

pub struct Sampler {
    /// The aircraft that are in the fleet now, by tail number.
    fleet: BTreeMap<String, Standing>,
}

impl Sampler {
    /// The planner has already checked that the records agree with each other.
    pub fn load(
        aircraft: &[Aircraft],
        hours: &BTreeMap<String, Hours>,
        inspections: &[Inspection],
    ) -> Sampler {
        let mut histories: BTreeMap<&str, Vec<&Inspection>> = BTreeMap::new();
        for inspection in inspections {
            histories.entry(&inspection.tail).or_default().push(inspection);
        }
        let history = |tail: &str| histories.get(tail).map_or(&[][..], Vec::as_slice);

        let fleet = aircraft
            .iter()
            .filter(|each| each.left.is_none())
            .map(|each| (each.tail.clone(), standing(hours[&each.tail], history(&each.tail))))
            .collect();

        Sampler { fleet }
    }

    pub fn standing(&self, tail: &str) -> Standing {
        self.fleet[tail].clone()
    }

    /// Chooses from the fleet that was loaded. `_fleet` is only there for the planner's check.
    pub fn sample(&self, _fleet: &BTreeSet<String>, size: usize) -> Vec<String> {
        let mut ranked: Vec<(&String, Hours)> =
            self.fleet.iter().map(|(tail, standing)| (tail, standing.hours_since)).collect();
        ranked.sort_by_key(|&(tail, hours)| (Reverse(hours), tail));

        let tied_for_most = ranked.iter().take_while(|(_, hours)| *hours == ranked[0].1).count();
        ranked.truncate(size.max(tied_for_most));
        ranked.into_iter().map(|(tail, _)| tail.clone()).collect()
    }
}

fn standing(flown: Hours, history: &[&Inspection]) -> Standing {
    let last = history.iter().max_by_key(|inspection| (inspection.date, inspection.hours));
    let inspected_at = last.map_or(0, |inspection| inspection.hours.units());

    Standing {
        last_inspected: last.map(|inspection| inspection.date),
        hours_since: Hours::from_units(flown.units() - inspected_at),
    }
}
