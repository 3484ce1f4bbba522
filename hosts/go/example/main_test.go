package main

import (
	"os"
	"os/exec"
	"strings"
	"testing"
)

func TestTheReadmeShowsThisProgramAndWhatItPrints(t *testing.T) {
	readme := string(must(os.ReadFile("../../../README.md")))
	source := must(os.ReadFile("main.go"))
	output := must(exec.Command("go", "run", ".").Output())
	for _, block := range []string{"```go\n" + string(source) + "```", "```text\n" + string(output) + "```"} {
		if !strings.Contains(readme, block) {
			t.Errorf("README.md doesn't have:\n%s", block)
		}
	}
}
