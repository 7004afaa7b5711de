package main

import (
	"slices"
	"strings"
	"testing"
)

func TestOnlyAPlainYesIsBooked(t *testing.T) {
	var out strings.Builder
	if err := run(&out, []string{"Yes to 1. 2 or 3 works. Saturday?"}); err != nil {
		t.Fatal(err)
	}

	want := `

roster: book shift 1
coordinator: shift 4 is unclear: ["Saturday?"]
roster: pick at most one of [2 3]
coordinator: please read "Saturday?" (question)
`
	if !strings.HasPrefix(out.String(), "Can you help") || !strings.HasSuffix(out.String(), want) {
		t.Errorf("got:\n%s", out.String())
	}
}

func TestTheRosterIsNotOfferedAShiftInDoubt(t *testing.T) {
	for reply, want := range map[string][]string{
		"2 or 3, not 3":        {"roster: pick at most one of [2]"},
		"2 or 3 if needed":     nil,
		"2 or 3. Just kidding": nil,

		"Yes to 1. 2 or 3 works. Saturday is my birthday": nil,
	} {
		var out strings.Builder
		if err := run(&out, []string{reply}); err != nil {
			t.Fatal(err)
		}

		got := slices.DeleteFunc(strings.Split(out.String(), "\n"), func(line string) bool {
			return !strings.HasPrefix(line, "roster:")
		})
		if !slices.Equal(got, want) {
			t.Errorf("%q: got %q, want %q", reply, got, want)
		}
	}
}
