package main

import (
	"fmt"
	"io"
	"math/rand/v2"
	"os"
	"os/exec"
	"path/filepath"
	"strings"
	"testing"
	"time"
)

const (
	sampleTariff = "../../../../examples/tariff.json"
	weekTariff   = "../../../../examples/week-tariff.json"
	feeTariff    = "../../../../examples/fee-tariff.json"
)

// writeTariff returns the path of a new file with this JSON.
func writeTariff(t *testing.T, source string) string {
	path := filepath.Join(t.TempDir(), "tariff.json")
	if err := os.WriteFile(path, []byte(source), 0o600); err != nil {
		t.Fatal(err)
	}
	return path
}

// editedTariff writes a copy of a tariff with each old text replaced by its new one, and returns its path.
func editedTariff(t *testing.T, original string, oldAndNew ...string) string {
	source, err := os.ReadFile(original)
	if err != nil {
		t.Fatal(err)
	}
	return writeTariff(t, strings.NewReplacer(oldAndNew...).Replace(string(source)))
}

// at is a local time in January 2027, in the sample tariff's time zone. Monday is the 4th.
func at(day, hour, minute int) time.Time {
	return time.Date(2027, time.January, day, hour, minute, 0, 0, time.FixedZone("", 3600))
}

// ride is the log of one of Bob's rides, which takes ten minutes.
func ride(start time.Time, from, to string) string {
	return fmt.Sprintf("bob,%s,entry,%s\nbob,%s,exit,%s\n",
		start.Format(time.RFC3339Nano), from, start.Add(10*time.Minute).Format(time.RFC3339Nano), to)
}

// commutes is the log of Bob's rides to Central and back, on these days of January.
func commutes(home string, days ...int) (log string) {
	for _, day := range days {
		log += ride(at(day, 8, 0), home, "Central") + ride(at(day, 17, 30), "Central", home)
	}
	return log
}

// forCard gives Bob's log, or his bill, to another card.
func forCard(card, bobs string) string { return strings.ReplaceAll(bobs, "bob", card) }

const bobsRide = `bob,2027-01-04T10:10:00+01:00,exit,Museum
bob,2027-01-04T09:00:00Z,entry,Central
`

const bobsBill = `bob owes 2.00
  2.00  10:00 Central to Museum (zone 1, off-peak): bought the Center ticket for 2.00.
`

// bill runs the command for Monday, on the sample tariff.
func bill(log string) (output, problem string) {
	return billOn(sampleTariff, "2027-01-04", log)
}

func billOn(tariff, date, log string) (output, problem string) {
	return billFrom(tariff, date, strings.NewReader(log))
}

func billFrom(tariff, date string, log io.Reader) (output, problem string) {
	var printed strings.Builder
	err := run([]string{tariff, date}, log, &printed)
	if err != nil {
		problem = err.Error()
	}
	return printed.String(), problem
}

// expectBills is given all that the command should print for each of some dates.
func expectBills(t *testing.T, tariff, log string, days map[string]string) {
	t.Helper()
	for date, want := range days {
		if output, problem := billOn(tariff, date, log); output != want || problem != "" {
			t.Errorf("%s: got %q and\n%s", date, problem, output)
		}
	}
}

// TestMain lets expectProcess start this program again as the command itself.
func TestMain(m *testing.M) {
	if os.Getenv("BILL_AS_COMMAND") != "" {
		main()
		return
	}
	m.Run()
}

// outcome is all that the command's caller sees.
type outcome struct {
	stdout, stderr string
	status         int
}

func expectProcess(t *testing.T, args []string, log string, want outcome) {
	t.Helper()
	var stdout, stderr strings.Builder
	command := exec.Command(os.Args[0], args...)
	command.Env = append(os.Environ(), "BILL_AS_COMMAND=1")
	command.Stdin, command.Stdout, command.Stderr = strings.NewReader(log), &stdout, &stderr
	err := command.Run()
	if got := (outcome{stdout.String(), stderr.String(), command.ProcessState.ExitCode()}); got != want {
		t.Errorf("%+q: got %+v and %v\nwant %+v", log, got, err, want)
	}
}

func pick[T any](rng *rand.Rand, choices ...T) T {
	return choices[rng.IntN(len(choices))]
}
