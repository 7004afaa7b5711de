package main

import (
	"strings"
	"testing"
)

func TestOnlyAPlainYesIsBooked(t *testing.T) {
	var out strings.Builder
	if err := run(&out, []string{"Yes to 1. 2 or 3 works. Saturday is my birthday"}); err != nil {
		t.Fatal(err)
	}

	want := `

roster: book shift 1
coordinator: shift 4 is unclear: ["Saturday is my birthday"]
roster: pick at most one of [2 3]
coordinator: please read "Saturday is my birthday" (unknown words)
`
	if !strings.HasPrefix(out.String(), "Can you help") || !strings.HasSuffix(out.String(), want) {
		t.Errorf("got:\n%s", out.String())
	}
}
