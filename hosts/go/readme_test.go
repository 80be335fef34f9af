package backoffice

import (
	"os"
	"os/exec"
	"regexp"
	"strings"
	"testing"
)

func read(t *testing.T, path string) string {
	text, err := os.ReadFile(path)
	if err != nil {
		t.Fatal(err)
	}
	return string(text)
}

func TestTheReadmesCommandsPrintWhatItShows(t *testing.T) {
	readme := read(t, "../../README.md")
	examples := regexp.MustCompile(`(go run .*)\n\nIt prints:\n((?:\n    .*)+)`).FindAllStringSubmatch(readme, -1)
	if len(examples) != strings.Count(readme, "go run") {
		t.Fatalf("only %d of its commands were found", len(examples))
	}
	for _, parts := range examples {
		command, want := parts[1], strings.ReplaceAll(parts[2], "\n    ", "\n")[1:]+"\n"
		if output, err := exec.Command("sh", "-c", command).CombinedOutput(); string(output) != want || err != nil {
			t.Errorf("%s: got %v and\n%s", command, err, output)
		}
	}
}

func TestTheReadmeShowsTheWholeOfItsProgram(t *testing.T) {
	if !strings.Contains(read(t, "../../README.md"), "```go\n"+read(t, "cmd/days/main.go")+"```\n") {
		t.Error("README.md differs from cmd/days/main.go")
	}
}
