# runcode
Splits part numbers and other codes without separators into typed fields, and audits schemes for double readings.
