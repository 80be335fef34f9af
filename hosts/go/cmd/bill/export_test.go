package main

import (
	"io"
	"math/rand/v2"
	"strings"
	"testing"
	"testing/iotest"
	"time"
)

const mark = "\uFEFF"

func TestAQuotedLineMayStartWithAByteOrderMark(t *testing.T) {
	const entry = `"bob","2027-01-04T10:00:00+01:00","entry","Central"` + "\n"
	const exit = `"bob","2027-01-04T10:10:00+01:00","exit","Museum"` + "\n"
	for _, log := range []string{entry + exit, mark + entry + exit, entry + mark + exit, mark + entry + mark + exit} {
		if output, problem := bill(log); output != bobsBill || problem != "" {
			t.Errorf("%+q: got %q and %q", log, output, problem)
		}
	}
}

// anyExport has up to three lines. Some are blank, damaged, or longer than a reader's buffer.
func anyExport(rng *rand.Rand) (export string) {
	quote, newline := pick(rng, "", `"`), pick(rng, "\n", "\r\n")
	for range rng.IntN(4) {
		fields := []string{
			pick(rng, "ann", "bob", "bob", "b"+mark+"ob", strings.Repeat("long", 2000)),
			at(4, 10, 10*rng.IntN(6)).Format(time.RFC3339),
			pick(rng, "entry", "exit"),
			pick(rng, "Central", "Harbor"),
		}
		line := quote + strings.Join(fields, quote+","+quote) + quote
		if rng.IntN(10) == 0 {
			line = pick(rng, "", "bob", `"bob"x,,,`, ",,,")
		}
		export += line + newline
	}
	return export
}

func TestJoinedExportsAreReadTheSameWithTheirMarksAsWithout(t *testing.T) {
	for seed := range uint64(1000) {
		rng := rand.New(rand.NewPCG(seed, 0))
		var plain, marked string
		for range 1 + rng.IntN(4) {
			export := anyExport(rng)
			plain, marked = plain+export, marked+pick(rng, "", mark, mark)+export
		}

		// A pipe may cut the mark in two, or hand over its last bytes along with its end.
		pipe := pick(rng, iotest.OneByteReader, iotest.HalfReader, iotest.DataErrReader)
		want, wantProblem := bill(plain)
		output, problem := billFrom(sampleTariff, "2027-01-04", pipe(strings.NewReader(marked)))
		if output != want || problem != wantProblem {
			t.Fatalf("seed %d: got %.200q and %q, and without marks %.200q and %q", seed, output, problem, want, wantProblem)
		}
	}
}

func TestALogIsReadToItsVeryEnd(t *testing.T) {
	if output, problem := bill(mark + strings.TrimSuffix(bobsRide, "\n")); output != bobsBill || problem != "" {
		t.Errorf("with no last newline: got %q and %q", output, problem)
	}
	broken := io.MultiReader(strings.NewReader(bobsRide), iotest.ErrReader(io.ErrClosedPipe))
	if output, problem := billFrom(sampleTariff, "2027-01-04", broken); output != "" || problem != io.ErrClosedPipe.Error() {
		t.Errorf("with a broken pipe: got %q and %q", output, problem)
	}
}
