//! The fleet's sampling state. It uses only Rust's standard library, and sampler.stet declares
//! what the planner may ask of it.

// The build writes this module, which has the types of sampler.stet.
mod stet;

use std::cmp::Reverse;
use std::collections::{BTreeMap, BTreeSet, HashMap};
use stet::{Aircraft, Escalation, Finding, Hours, Inspection, Outcome, Standing, TimeDate};

pub struct Sampler {
    /// The aircraft that are in the fleet now, by tail number.
    fleet: BTreeMap<String, Standing>,
    escalation: Escalation,
    joined_in_escalation: BTreeSet<String>,
}

impl Sampler {
    /// The planner has already checked that the records agree with each other.
    pub fn load(
        aircraft: &[Aircraft],
        hours: &BTreeMap<String, Hours>,
        inspections: &[Inspection],
    ) -> Sampler {
        let mut histories: BTreeMap<&str, Vec<&Inspection>> = BTreeMap::new();
        for inspection in inspections {
            histories.entry(&inspection.tail).or_default().push(inspection);
        }
        let history = |tail: &str| histories.get(tail).map_or(&[][..], Vec::as_slice);

        let fleet = aircraft
            .iter()
            .filter(|each| each.left.is_none())
            .map(|each| (each.tail.clone(), standing(hours[&each.tail], history(&each.tail))))
            .collect();

        let Some(finding) = latest_finding(inspections) else {
            let joined_in_escalation = BTreeSet::new();
            return Sampler { fleet, escalation: Escalation::NoFindings, joined_in_escalation };
        };

        let replay = Replay::of(aircraft, &histories);
        let escalation = replay.escalation(aircraft, finding);
        Sampler { fleet, escalation, joined_in_escalation: replay.joined_in_escalation }
    }

    pub fn standing(&self, tail: &str) -> Standing {
        self.fleet[tail].clone()
    }

    pub fn escalation(&self) -> Escalation {
        self.escalation.clone()
    }

    pub fn joined_in_escalation(&self) -> BTreeSet<String> {
        self.joined_in_escalation.clone()
    }

    /// Chooses from the fleet that was loaded. `_fleet` is only there for the planner's check.
    pub fn sample(&self, _fleet: &BTreeSet<String>, size: usize) -> Vec<String> {
        let mut ranked: Vec<(&String, Hours)> =
            self.fleet.iter().map(|(tail, standing)| (tail, standing.hours_since)).collect();
        ranked.sort_by_key(|&(tail, hours)| (Reverse(hours), tail));

        if !matches!(self.escalation, Escalation::Open { .. }) {
            let tied_for_most = ranked.iter().take_while(|each| each.1 == ranked[0].1).count();
            ranked.truncate(size.max(tied_for_most));
        }

        ranked.into_iter().map(|(tail, _)| tail.clone()).collect()
    }
}

fn standing(flown: Hours, history: &[&Inspection]) -> Standing {
    let last = history.iter().max_by_key(|inspection| (inspection.date, inspection.hours));
    let inspected_at = last.map_or(0, |inspection| inspection.hours.units());

    Standing {
        last_inspected: last.map(|inspection| inspection.date),
        hours_since: Hours::from_units(flown.units() - inspected_at),
    }
}

/// What can happen to an aircraft, in the order that it counts within one day.
#[derive(Clone, Copy, PartialEq, Eq, PartialOrd, Ord)]
enum Event {
    Joins,
    Clean,
    Finding,
    Leaves,
}

#[derive(Clone, Default)]
struct Airframe {
    is_in_fleet: bool,
    has_left: bool,
    /// How many findings there had been, on any aircraft, when it was last inspected clean.
    findings_answered: usize,
}

/// The escalation as it stood at the end of a day. An aircraft is its position in the fleet list.
#[derive(Default)]
struct Replay {
    airframes: Vec<Airframe>,
    findings: usize,
    fleet_size: usize,
    /// How many in the fleet have had no clean inspection since the day of the latest finding.
    awaited: usize,
    /// These haven't left, and have had no clean inspection since a finding of their own.
    suspects: BTreeSet<usize>,
    is_open: bool,
    cleared_on: Option<TimeDate>,
    joined_in_escalation: BTreeSet<String>,
}

impl Replay {
    /// Each day is judged by the fleet as it was then, so that an aircraft that joins later doesn't
    /// reopen an escalation that has closed, unless it brings a finding of its own.
    fn of(aircraft: &[Aircraft], histories: &BTreeMap<&str, Vec<&Inspection>>) -> Replay {
        let airframes = vec![Airframe::default(); aircraft.len()];
        let mut replay = Replay { airframes, ..Replay::default() };
        let mut days: HashMap<TimeDate, Vec<(Event, usize)>> = HashMap::new();
        for (id, each) in aircraft.iter().enumerate() {
            let mut add = |day, event| days.entry(day).or_default().push((event, id));
            match each.joined {
                Some(day) => add(day, Event::Joins),
                None => replay.apply(Event::Joins, id),
            }
            if let Some(day) = each.left {
                add(day, Event::Leaves);
            }
            for inspection in histories.get(&*each.tail).into_iter().flatten() {
                match inspection.result {
                    Outcome::Clean => add(inspection.date, Event::Clean),
                    Outcome::Finding => add(inspection.date, Event::Finding),
                }
            }
        }

        for (day, mut events) in BTreeMap::from_iter(days) {
            events.sort_unstable();
            for &(event, id) in &events {
                replay.apply(event, id);
            }
            if replay.is_open && replay.is_fleet_clean() {
                replay.is_open = false;
                replay.cleared_on = Some(day);
            }
            for (event, id) in events {
                if event == Event::Joins && replay.is_open {
                    replay.joined_in_escalation.insert(aircraft[id].tail.clone());
                }
            }
        }

        replay
    }

    fn apply(&mut self, event: Event, id: usize) {
        let was_awaited = self.awaits(id);
        let airframe = &mut self.airframes[id];
        match event {
            Event::Joins => {
                airframe.is_in_fleet = true;
                self.fleet_size += 1;
                self.awaited += usize::from(self.awaits(id));
            }
            Event::Clean => {
                airframe.findings_answered = self.findings;
                self.awaited -= usize::from(was_awaited);
                self.suspects.remove(&id);
            }
            Event::Finding => {
                self.is_open = true;
                self.findings += 1;
                self.awaited = self.fleet_size;
                if !airframe.has_left {
                    self.suspects.insert(id);
                }
            }
            Event::Leaves => {
                airframe.is_in_fleet = false;
                airframe.has_left = true;
                self.fleet_size -= 1;
                self.awaited -= usize::from(was_awaited);
                self.suspects.remove(&id);
            }
        }
    }

    fn awaits(&self, id: usize) -> bool {
        self.airframes[id].is_in_fleet && self.airframes[id].findings_answered < self.findings
    }

    fn is_fleet_clean(&self) -> bool {
        self.fleet_size > 0 && self.awaited == 0 && self.suspects.is_empty()
    }

    /// `finding` is the latest one.
    fn escalation(&self, aircraft: &[Aircraft], finding: Finding) -> Escalation {
        match self.cleared_on {
            Some(cleared_on) if !self.is_open => Escalation::Closed { finding, cleared_on },
            _ => {
                let awaited = (0..aircraft.len()).filter(|&id| self.awaits(id));
                let awaiting = awaited.map(|id| aircraft[id].tail.clone()).collect();
                Escalation::Open { finding, awaiting }
            }
        }
    }
}

fn latest_finding(inspections: &[Inspection]) -> Option<Finding> {
    let findings = inspections.iter().filter(|each| each.result == Outcome::Finding);
    let date = findings.clone().map(|each| each.date).max()?;
    let tails: BTreeSet<&String> =
        findings.filter(|each| each.date == date).map(|each| &each.tail).collect();

    Some(Finding { date, tails: tails.into_iter().cloned().collect() })
}
