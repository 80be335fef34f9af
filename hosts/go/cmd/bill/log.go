package main

import (
	"bufio"
	"bytes"
	"cmp"
	"encoding/csv"
	"fmt"
	"io"
	"slices"
	"strings"
	"time"
	"unicode"

	"backoffice/fares"
)

// readTaps returns each card's taps before `until`, in order of time.
func readTaps(log io.Reader, until time.Time) (map[string][]fares.Tap, error) {
	reader := csv.NewReader(&withoutMarks{log: bufio.NewReader(log)})
	reader.FieldsPerRecord = 4
	reader.ReuseRecord = true
	cards := map[string][]fares.Tap{}
	for {
		row, err := reader.Read()
		if err == io.EOF {
			break
		}
		if err != nil {
			return nil, err
		}
		card, timestamp, kind, stop := strings.TrimFunc(row[0], isUnseen), row[1], row[2], row[3]
		if card == "" {
			line, _ := reader.FieldPos(0)
			return nil, fmt.Errorf("line %d: the card is blank", line)
		}
		at, err := time.Parse(time.RFC3339, timestamp)
		if err != nil {
			line, _ := reader.FieldPos(1)
			return nil, fmt.Errorf("line %d: %w", line, err)
		}
		if at.Before(until) {
			cards[card] = append(cards[card], fares.Tap{At: at, Kind: fares.TapKind(kind), Stop: stop})
		}
	}
	for _, taps := range cards {
		slices.SortStableFunc(taps, byTimeAndKind)
	}
	return cards, nil
}

// A refusal quotes the first kind that's mistyped, which mustn't depend on the order of the log.
func byTimeAndKind(a, b fares.Tap) int {
	if order := a.At.Compare(b.At); order != 0 {
		return order
	}
	return cmp.Compare(a.Kind, b.Kind)
}

// withoutMarks drops the byte-order marks that start a line, since the CSV reader would refuse a
// quote after one. Exports get joined end to end, and an empty one leaves just its mark.
type withoutMarks struct {
	log  *bufio.Reader
	line []byte // What's left of the line that's being read.
	err  error  // What ended the log after that line.
}

var byteOrderMark = []byte("\uFEFF")

func (r *withoutMarks) Read(buffer []byte) (int, error) {
	if len(r.line) == 0 && r.err == nil {
		r.nextLine()
	}
	if len(r.line) == 0 {
		return 0, r.err
	}
	count := copy(buffer, r.line)
	r.line = r.line[count:]
	return count, nil
}

// nextLine copies only a line that overflows the buffer. Copying them all slows reading by half.
func (r *withoutMarks) nextLine() {
	r.line, r.err = r.log.ReadSlice('\n')
	if r.err == bufio.ErrBufferFull {
		start := slices.Clone(r.line)
		r.line, r.err = r.log.ReadBytes('\n')
		r.line = append(start, r.line...)
	}
	for bytes.HasPrefix(r.line, byteOrderMark) {
		r.line = r.line[len(byteOrderMark):]
	}
}

// isUnseen matches spaces, what can't be printed, and the rest of what Unicode calls default ignorable.
// One beside a card's name would split its taps between two bills, each with a missing tap.
func isUnseen(char rune) bool {
	return char == ' ' || !unicode.IsPrint(char) ||
		unicode.In(char, unicode.Variation_Selector, unicode.Other_Default_Ignorable_Code_Point)
}
