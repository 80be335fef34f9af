package main

import (
	"os"
	"regexp"
	"strings"
	"testing"
)

func TestTheReadmesCommandsPrintWhatItShows(t *testing.T) {
	t.Chdir("../..") // They're run from hosts/go.
	readme, err := os.ReadFile("../../README.md")
	if err != nil {
		t.Fatal(err)
	}
	example := regexp.MustCompile(`go run ./cmd/bill (\S+) (\S+) < (\S+)\n\nIt prints:\n((?:\n    .*)+)`)
	examples := example.FindAllStringSubmatch(string(readme), -1)
	if len(examples) != strings.Count(string(readme), "go run") {
		t.Fatalf("only %d of its commands were found", len(examples))
	}
	for _, parts := range examples {
		log, err := os.ReadFile(parts[3])
		if err != nil {
			t.Fatal(err)
		}
		want := strings.ReplaceAll(parts[4], "\n    ", "\n")[1:] + "\n"
		if output, problem := billOn(parts[1], parts[2], string(log)); output != want || problem != "" {
			t.Errorf("%s on %s: got %q and %q", parts[3], parts[2], output, problem)
		}
	}
}
