module billing

go 1.24

require stet/steward v0.0.0

replace stet/steward => ../../dist/go
