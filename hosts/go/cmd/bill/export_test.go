package main

import "testing"

const mark = "\uFEFF"

func TestAQuotedLineMayStartWithAByteOrderMark(t *testing.T) {
	const entry = `"bob","2027-01-04T10:00:00+01:00","entry","Central"` + "\n"
	const exit = `"bob","2027-01-04T10:10:00+01:00","exit","Museum"` + "\n"
	for _, log := range []string{entry + exit, mark + entry + exit, entry + mark + exit, mark + entry + mark + exit} {
		if output, problem := bill(log); output != bobsBill || problem != "" {
			t.Errorf("%+q: got %q and %q", log, output, problem)
		}
	}
}
