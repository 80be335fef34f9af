package main

import (
	"strings"
	"testing"
)

func bill(log string) (output, problem string) {
	var printed strings.Builder
	err := run([]string{"../../../../examples/tariff.json", "2027-01-04"}, strings.NewReader(log), &printed)
	if err != nil {
		problem = err.Error()
	}
	return printed.String(), problem
}

const bobsRide = `bob,2027-01-04T10:10:00+01:00,exit,Museum
bob,2027-01-04T09:00:00Z,entry,Central
`

const bobsBill = `bob owes 2.00
  2.00  10:00 Central to Museum (zone 1, off-peak): bought the Center ticket for 2.00.
`

func TestOtherDaysInTheLogAreLeftOut(t *testing.T) {
	output, problem := bill(bobsRide + "bob,2027-01-05T10:00:00+01:00,entry,Central\n")
	if output != bobsBill || problem != "" {
		t.Errorf("got %q and %q", output, problem)
	}
}

func TestOneBadCardDoesNotStopTheOthers(t *testing.T) {
	output, problem := bill("ann,2027-01-04T10:00:00+01:00,entry,Moon\n" + bobsRide)
	if output != bobsBill || problem != `card ann: unknown stop: "Moon"` {
		t.Errorf("got %q and %q", output, problem)
	}
}

func TestADamagedLogBillsNobody(t *testing.T) {
	for _, line := range []string{"ann,noon,entry,Central\n", "ann,entry\n"} {
		output, problem := bill(bobsRide + line)
		if output != "" || !strings.Contains(problem, "line 3") {
			t.Errorf("got %q and %q", output, problem)
		}
	}
}
