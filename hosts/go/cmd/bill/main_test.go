package main

import (
	"io"
	"slices"
	"strings"
	"testing"
	"unicode"
)

const sampleTariff = "../../../../examples/tariff.json"

func bill(log string) (output, problem string) {
	return billOn(sampleTariff, "2027-01-04", log)
}

func billOn(tariff, date, log string) (output, problem string) {
	return billFrom(tariff, date, strings.NewReader(log))
}

func billFrom(tariff, date string, log io.Reader) (output, problem string) {
	var printed strings.Builder
	err := run([]string{tariff, date}, log, &printed)
	if err != nil {
		problem = err.Error()
	}
	return printed.String(), problem
}

const bobsRide = `bob,2027-01-04T10:10:00+01:00,exit,Museum
bob,2027-01-04T09:00:00Z,entry,Central
`

const bobsBill = `bob owes 2.00
  2.00  10:00 Central to Museum (zone 1, off-peak): bought the Center ticket for 2.00.
`

func TestOtherDaysInTheLogAreLeftOut(t *testing.T) {
	output, problem := bill(bobsRide + "bob,2027-01-05T10:00:00+01:00,entry,Central\n")
	if output != bobsBill || problem != "" {
		t.Errorf("got %q and %q", output, problem)
	}
}

func TestOneBadCardDoesNotStopTheOthers(t *testing.T) {
	output, problem := bill("ann,2027-01-04T10:00:00+01:00,entry,Moon\n" + bobsRide)
	if output != bobsBill || problem != `card ann: unknown stop: "Moon"` {
		t.Errorf("got %q and %q", output, problem)
	}
}

func TestADamagedLogBillsNobody(t *testing.T) {
	for _, line := range []string{"ann,noon,entry,Central\n", "ann,entry\n"} {
		output, problem := bill(bobsRide + line)
		if output != "" || !strings.Contains(problem, "line 3") {
			t.Errorf("got %q and %q", output, problem)
		}
	}
}

func TestOneLogBillsEachRideOnOneDayWhenTheClocksChange(t *testing.T) {
	// Saturday's service day has 23 hours. Ann's rides are at the very edges of Sunday's tap window.
	log := `ann,2027-03-28T00:29:00+01:00,entry,Central
ann,2027-03-28T00:30:00+01:00,entry,Central
ann,2027-03-28T04:00:00+02:00,exit,Museum
ann,2027-03-29T03:59:59+02:00,entry,Central
ann,2027-03-29T06:29:59+02:00,exit,Museum
ann,2027-03-29T06:30:00+02:00,entry,Museum
bob,2027-03-28T01:55:00+01:00,entry,Central
bob,2027-03-28T04:05:00+02:00,exit,Museum
`
	for date, want := range map[string]string{
		"2027-03-27": `ann owes 4.50
  4.50  00:29 from Central with no exit tap (counted as zones 1-3, off-peak): bought the Region ticket for 4.50.
bob owes 2.00
  2.00  01:55 Central to Museum (zone 1, off-peak): bought the Center ticket for 2.00.
`,
		"2027-03-28": `ann owes 6.50
  4.50  04:00 to Museum with no entry tap (counted as zones 1-3, off-peak): bought the Region ticket for 4.50.
  2.00  03:59 Central to Museum (zone 1, off-peak): bought the Center ticket for 2.00.
bob owes 0.00
`,
		"2027-03-29": `ann owes 5.50
  5.50  06:30 from Museum with no exit tap (counted as zones 1-3, peak): bought the Region ticket for 4.50 plus a peak surcharge of 1.00.
`,
	} {
		var printed strings.Builder
		err := run([]string{"../../../../examples/tariff.json", date}, strings.NewReader(log), &printed)
		if err != nil || printed.String() != want {
			t.Errorf("%s: got %v and\n%s", date, err, printed.String())
		}
	}
}

func TestALogMayStartWithAByteOrderMark(t *testing.T) {
	output, problem := bill("\uFEFF" + bobsRide)
	if output != bobsBill || problem != "" {
		t.Errorf("got %q and %q", output, problem)
	}
}

func TestAnExitUnderTheSameNameAndAnUnseenCharacterEndsTheRide(t *testing.T) {
	for _, unseen := range []string{"\uFE0F", "\u034F", "\u3164", "\uFFA0", "\U000E0100"} {
		for _, card := range []string{unseen + "bob", "bob" + unseen} {
			if output, problem := bill(strings.Replace(bobsRide, "bob", card, 1)); output != bobsBill || problem != "" {
				t.Errorf("%+q: got %q and %q", card, output, problem)
			}
		}
	}
}

func TestAnAccentOrACharacterInsideANameMakesAnotherCard(t *testing.T) {
	for _, card := range []string{"bob\u0301", "bob\u0301\uFE0F", "bo\uFE0Fb", "bo\uFEFFb", "bo b"} {
		output, problem := bill(strings.Replace(bobsRide, "bob", card, 1))
		if strings.Count(output, " owes 4.50\n") != 2 || problem != "" {
			t.Errorf("%+q: got %q and %q", card, output, problem)
		}
	}
}

// isDefaultIgnorable is Default_Ignorable_Code_Point, as Unicode's DerivedCoreProperties.txt lists it.
func isDefaultIgnorable(char rune) bool {
	return slices.ContainsFunc([][2]rune{
		{0xAD, 0xAD}, {0x34F, 0x34F}, {0x61C, 0x61C}, {0x115F, 0x1160}, {0x17B4, 0x17B5}, {0x180B, 0x180F},
		{0x200B, 0x200F}, {0x202A, 0x202E}, {0x2060, 0x206F}, {0x3164, 0x3164}, {0xFE00, 0xFE0F},
		{0xFEFF, 0xFEFF}, {0xFFA0, 0xFFA0}, {0xFFF0, 0xFFF8}, {0x1BCA0, 0x1BCA3}, {0x1D173, 0x1D17A},
		{0xE0000, 0xE0FFF},
	}, func(span [2]rune) bool { return span[0] <= char && char <= span[1] })
}

func TestEveryOtherLetterMarkOrSignIsPartOfAName(t *testing.T) {
	for char := range unicode.MaxRune {
		if unicode.In(char, unicode.L, unicode.M, unicode.N, unicode.P, unicode.S) && !isDefaultIgnorable(char) && isUnseen(char) {
			t.Fatalf("%U is ignored", char)
		}
	}
}

func TestNoUnseenCharacterMakesANewCard(t *testing.T) {
	for unseen := range unicode.MaxRune {
		if !unicode.In(unseen, unicode.White_Space, unicode.Cc, unicode.Cf) && !isDefaultIgnorable(unseen) {
			continue
		}
		for _, card := range []string{string(unseen) + "bob", "bob" + string(unseen)} {
			output, problem := bill(strings.Replace(bobsRide, "bob", `"`+card+`"`, 1))
			if output != bobsBill || problem != "" {
				t.Fatalf("%+q: got %q and %q", card, output, problem)
			}
		}
	}
}

func TestATapWithNoCardBillsNobody(t *testing.T) {
	for _, card := range []string{"", " ", "\uFEFF", "\u3164"} {
		output, problem := bill(strings.Replace(bobsRide, "\nbob", "\n"+card, 1))
		if output != "" || problem != "line 2: the card is blank" {
			t.Errorf("%q: got %q and %q", card, output, problem)
		}
	}
}

func TestAnUnknownStopRefusesOnlyTheDayOfItsRide(t *testing.T) {
	log := `bob,2027-01-05T03:50:00+01:00,entry,Central
bob,2027-01-05T04:10:00+01:00,exit,Stadium
bob,2027-01-05T10:00:00+01:00,entry,Central
bob,2027-01-05T10:10:00+01:00,exit,Museum
`
	if output, problem := bill(log); output != "" || problem != `card bob: unknown stop: "Stadium"` {
		t.Errorf("Monday: got %q and %q", output, problem)
	}
	want := bobsBill + "  leaves out 2027-01-04: unknown stop: \"Stadium\"\n"
	if output, problem := billOn(sampleTariff, "2027-01-05", log); output != want || problem != "" {
		t.Errorf("Tuesday: got %q and %q", output, problem)
	}
}
