// Separate percentiles for the busiest keys in a stream, under one memory budget.

pub module

import ./buckets
import ./histograms
import ./percentiles
import ./summaries

pub type Buckets = buckets.Buckets
pub type Histogram = histograms.Histogram
pub type Percentile = percentiles.Percentile
pub type Range = percentiles.Range
pub type Summary = summaries.Summary
pub type Verdict = percentiles.Verdict
