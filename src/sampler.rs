//! The fleet's sampling state. It uses only Rust's standard library, and sampler.stet declares
//! what the planner may ask of it.

// The build writes this module, which has the types of sampler.stet.
mod stet;

use std::cmp::Reverse;
use std::collections::{BTreeMap, BTreeSet};
use stet::{Aircraft, Escalation, Finding, Hours, Inspection, Outcome, Standing, TimeDate};

pub struct Sampler {
    /// The aircraft that are in the fleet now, by tail number.
    fleet: BTreeMap<String, Standing>,
    escalation: Escalation,
}

impl Sampler {
    /// The planner has already checked that the records agree with each other.
    pub fn load(
        aircraft: &[Aircraft],
        hours: &BTreeMap<String, Hours>,
        inspections: &[Inspection],
    ) -> Sampler {
        let mut histories: BTreeMap<&str, Vec<&Inspection>> = BTreeMap::new();
        for inspection in inspections {
            histories.entry(&inspection.tail).or_default().push(inspection);
        }
        let history = |tail: &str| histories.get(tail).map_or(&[][..], Vec::as_slice);

        let fleet = aircraft
            .iter()
            .filter(|each| each.left.is_none())
            .map(|each| (each.tail.clone(), standing(hours[&each.tail], history(&each.tail))))
            .collect();

        Sampler { fleet, escalation: escalation(aircraft, inspections) }
    }

    pub fn standing(&self, tail: &str) -> Standing {
        self.fleet[tail].clone()
    }

    pub fn escalation(&self) -> Escalation {
        self.escalation.clone()
    }

    /// Chooses from the fleet that was loaded. `_fleet` is only there for the planner's check.
    pub fn sample(&self, _fleet: &BTreeSet<String>, size: usize) -> Vec<String> {
        let mut ranked: Vec<(&String, Hours)> =
            self.fleet.iter().map(|(tail, standing)| (tail, standing.hours_since)).collect();
        ranked.sort_by_key(|&(tail, hours)| (Reverse(hours), tail));

        if !matches!(self.escalation, Escalation::Open { .. }) {
            let tied_for_most = ranked.iter().take_while(|each| each.1 == ranked[0].1).count();
            ranked.truncate(size.max(tied_for_most));
        }

        ranked.into_iter().map(|(tail, _)| tail.clone()).collect()
    }
}

fn standing(flown: Hours, history: &[&Inspection]) -> Standing {
    let last = history.iter().max_by_key(|inspection| (inspection.date, inspection.hours));
    let inspected_at = last.map_or(0, |inspection| inspection.hours.units());

    Standing {
        last_inspected: last.map(|inspection| inspection.date),
        hours_since: Hours::from_units(flown.units() - inspected_at),
    }
}

/// The fleet only has to be cleared of the latest finding, which clears it of earlier ones too.
fn escalation(aircraft: &[Aircraft], inspections: &[Inspection]) -> Escalation {
    let Some(finding) = latest_finding(inspections) else {
        return Escalation::NoFindings;
    };

    let mut first_clean: BTreeMap<&str, TimeDate> = BTreeMap::new();
    for inspection in inspections {
        if inspection.result == Outcome::Clean && inspection.date > finding.date {
            let first = first_clean.entry(&inspection.tail).or_insert(inspection.date);
            *first = inspection.date.min(*first);
        }
    }

    let is_clean = |each: &Aircraft, day: TimeDate| {
        first_clean.get(&*each.tail).is_some_and(|&clean| clean <= day)
    };

    // Each day is judged by the fleet as it was then, so that an aircraft that joins later doesn't
    // reopen an escalation that has closed, unless it brings a finding of its own.
    let suspects = with_own_finding(aircraft, inspections, finding.date);
    let is_fleet_clean = |day: TimeDate| {
        let mut fleet = aircraft.iter().filter(|each| was_in_fleet(each, day)).peekable();
        fleet.peek().is_some()
            && fleet.all(|each| is_clean(each, day))
            && suspects.iter().all(|each| is_clean(each, day) || had_left(each, day))
    };

    // The answer can only change on a day when an aircraft is first found clean, joins or leaves.
    let mut days: BTreeSet<TimeDate> = first_clean.values().copied().collect();
    days.extend(aircraft.iter().flat_map(|each| [each.joined, each.left]).flatten());
    if let Some(&cleared_on) = days.range(finding.date..).find(|&&day| is_fleet_clean(day)) {
        return Escalation::Closed { finding, cleared_on };
    }

    let awaiting = aircraft
        .iter()
        .filter(|each| each.left.is_none() && !first_clean.contains_key(&*each.tail))
        .map(|each| each.tail.clone())
        .collect();

    Escalation::Open { finding, awaiting }
}

fn latest_finding(inspections: &[Inspection]) -> Option<Finding> {
    let findings = inspections.iter().filter(|each| each.result == Outcome::Finding);
    let date = findings.clone().map(|each| each.date).max()?;
    let tails: BTreeSet<&String> =
        findings.filter(|each| each.date == date).map(|each| &each.tail).collect();

    Some(Finding { date, tails: tails.into_iter().cloned().collect() })
}

/// The aircraft that, by `day`, had had a finding and no clean inspection on a later day.
fn with_own_finding<'a>(
    aircraft: &'a [Aircraft],
    inspections: &[Inspection],
    day: TimeDate,
) -> Vec<&'a Aircraft> {
    // On one date, a finding comes after a clean result.
    let mut latest: BTreeMap<&str, (TimeDate, bool)> = BTreeMap::new();
    for inspection in inspections.iter().filter(|each| each.date <= day) {
        let result = (inspection.date, inspection.result == Outcome::Finding);
        let last = latest.entry(&inspection.tail).or_insert(result);
        *last = result.max(*last);
    }

    aircraft.iter().filter(|each| matches!(latest.get(&*each.tail), Some((_, true)))).collect()
}

fn was_in_fleet(aircraft: &Aircraft, day: TimeDate) -> bool {
    aircraft.joined.is_none_or(|joined| joined <= day) && !had_left(aircraft, day)
}

fn had_left(aircraft: &Aircraft, day: TimeDate) -> bool {
    aircraft.left.is_some_and(|left| left <= day)
}
