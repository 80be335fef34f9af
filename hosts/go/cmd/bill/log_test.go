package main

import (
	"io"
	"math/rand/v2"
	"slices"
	"strings"
	"testing"
	"testing/iotest"
	"time"
	"unicode"
)

func TestADamagedLogBillsNobody(t *testing.T) {
	for _, line := range []string{"ann,noon,entry,Central\n", "ann,entry\n"} {
		output, problem := bill(bobsRide + line)
		if output != "" || !strings.Contains(problem, "line 3") {
			t.Errorf("got %q and %q", output, problem)
		}
	}
}

func TestATapWithNoCardBillsNobody(t *testing.T) {
	for _, card := range []string{"", " ", "\uFEFF", "\u3164"} {
		output, problem := bill(strings.Replace(bobsRide, "\nbob", "\n"+card, 1))
		if output != "" || problem != "line 2: the card is blank" {
			t.Errorf("%q: got %q and %q", card, output, problem)
		}
	}
}

func TestAnExitUnderTheSameNameAndAnUnseenCharacterEndsTheRide(t *testing.T) {
	for _, unseen := range []string{"\uFE0F", "\u034F", "\u3164", "\uFFA0", "\U000E0100"} {
		for _, card := range []string{unseen + "bob", "bob" + unseen} {
			if output, problem := bill(strings.Replace(bobsRide, "bob", card, 1)); output != bobsBill || problem != "" {
				t.Errorf("%+q: got %q and %q", card, output, problem)
			}
		}
	}
}

func TestAnAccentOrACharacterInsideANameMakesAnotherCard(t *testing.T) {
	for _, card := range []string{"bob\u0301", "bob\u0301\uFE0F", "bo\uFE0Fb", "bo\uFEFFb", "bo b"} {
		output, problem := bill(strings.Replace(bobsRide, "bob", card, 1))
		if strings.Count(output, " owes 4.50\n") != 2 || problem != "" {
			t.Errorf("%+q: got %q and %q", card, output, problem)
		}
	}
}

// isDefaultIgnorable is Default_Ignorable_Code_Point, as Unicode's DerivedCoreProperties.txt lists it.
func isDefaultIgnorable(char rune) bool {
	return slices.ContainsFunc([][2]rune{
		{0xAD, 0xAD}, {0x34F, 0x34F}, {0x61C, 0x61C}, {0x115F, 0x1160}, {0x17B4, 0x17B5}, {0x180B, 0x180F},
		{0x200B, 0x200F}, {0x202A, 0x202E}, {0x2060, 0x206F}, {0x3164, 0x3164}, {0xFE00, 0xFE0F},
		{0xFEFF, 0xFEFF}, {0xFFA0, 0xFFA0}, {0xFFF0, 0xFFF8}, {0x1BCA0, 0x1BCA3}, {0x1D173, 0x1D17A},
		{0xE0000, 0xE0FFF},
	}, func(span [2]rune) bool { return span[0] <= char && char <= span[1] })
}

func TestEveryOtherLetterMarkOrSignIsPartOfAName(t *testing.T) {
	for char := range unicode.MaxRune {
		if unicode.In(char, unicode.L, unicode.M, unicode.N, unicode.P, unicode.S) && !isDefaultIgnorable(char) && isUnseen(char) {
			t.Fatalf("%U is ignored", char)
		}
	}
}

func TestNoUnseenCharacterMakesANewCard(t *testing.T) {
	for unseen := range unicode.MaxRune {
		if !unicode.In(unseen, unicode.White_Space, unicode.Cc, unicode.Cf) && !isDefaultIgnorable(unseen) {
			continue
		}
		for _, card := range []string{string(unseen) + "bob", "bob" + string(unseen)} {
			output, problem := bill(strings.Replace(bobsRide, "bob", `"`+card+`"`, 1))
			if output != bobsBill || problem != "" {
				t.Fatalf("%+q: got %q and %q", card, output, problem)
			}
		}
	}
}

func TestAnUnseenCharacterOutsideACardsQuotesDamagesTheLog(t *testing.T) {
	for card, want := range map[string]outcome{
		"\"ann\u200B\"": {stdout: forCard("ann", bobsBill)},
		"\"ann\"\u200B": {stderr: "parse error on line 2, column 5: extraneous or missing \" in quoted-field\n", status: 1},
		" \"ann\"":      {stderr: "parse error on line 2, column 2: bare \" in non-quoted-field\n", status: 1},
	} {
		log := "ann,2027-01-04T10:00:00+01:00,entry,Central\n" + card + ",2027-01-04T10:10:00+01:00,exit,Museum\n"
		expectProcess(t, []string{sampleTariff, "2027-01-04"}, log, want)
	}
}

const mark = "\uFEFF"

func TestALogMayStartWithAByteOrderMark(t *testing.T) {
	output, problem := bill("\uFEFF" + bobsRide)
	if output != bobsBill || problem != "" {
		t.Errorf("got %q and %q", output, problem)
	}
}

func TestAQuotedLineMayStartWithAByteOrderMark(t *testing.T) {
	const entry = `"bob","2027-01-04T10:00:00+01:00","entry","Central"` + "\n"
	const exit = `"bob","2027-01-04T10:10:00+01:00","exit","Museum"` + "\n"
	for _, log := range []string{entry + exit, mark + entry + exit, entry + mark + exit, mark + entry + mark + exit} {
		if output, problem := bill(log); output != bobsBill || problem != "" {
			t.Errorf("%+q: got %q and %q", log, output, problem)
		}
	}
}

// anyExport has up to three lines. Some are blank, damaged, or longer than a reader's buffer.
func anyExport(rng *rand.Rand) (export string) {
	quote, newline := pick(rng, "", `"`), pick(rng, "\n", "\r\n")
	for range rng.IntN(4) {
		fields := []string{
			pick(rng, "ann", "bob", "bob", "b"+mark+"ob", strings.Repeat("long", 2000)),
			at(4, 10, 10*rng.IntN(6)).Format(time.RFC3339),
			pick(rng, "entry", "exit"),
			pick(rng, "Central", "Harbor"),
		}
		line := quote + strings.Join(fields, quote+","+quote) + quote
		if rng.IntN(10) == 0 {
			line = pick(rng, "", "bob", `"bob"x,,,`, ",,,")
		}
		export += line + newline
	}
	return export
}

func TestJoinedExportsAreReadTheSameWithTheirMarksAsWithout(t *testing.T) {
	for seed := range uint64(1000) {
		rng := rand.New(rand.NewPCG(seed, 0))
		var plain, marked string
		for range 1 + rng.IntN(4) {
			export := anyExport(rng)
			plain, marked = plain+export, marked+pick(rng, "", mark, mark)+export
		}

		// A pipe may cut the mark in two, or hand over its last bytes along with its end.
		pipe := pick(rng, iotest.OneByteReader, iotest.HalfReader, iotest.DataErrReader)
		want, wantProblem := bill(plain)
		output, problem := billFrom(sampleTariff, "2027-01-04", pipe(strings.NewReader(marked)))
		if output != want || problem != wantProblem {
			t.Fatalf("seed %d: got %.200q and %q, and without marks %.200q and %q", seed, output, problem, want, wantProblem)
		}
	}
}

func TestALogIsReadToItsVeryEnd(t *testing.T) {
	if output, problem := bill(mark + strings.TrimSuffix(bobsRide, "\n")); output != bobsBill || problem != "" {
		t.Errorf("with no last newline: got %q and %q", output, problem)
	}
	broken := io.MultiReader(strings.NewReader(bobsRide), iotest.ErrReader(io.ErrClosedPipe))
	if output, problem := billFrom(sampleTariff, "2027-01-04", broken); output != "" || problem != io.ErrClosedPipe.Error() {
		t.Errorf("with a broken pipe: got %q and %q", output, problem)
	}
}
