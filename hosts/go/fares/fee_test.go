package fares

import (
	"encoding/json"
	"errors"
	"os"
	"strings"
	"testing"
)

func feeSource() string { return string(must(os.ReadFile("../../../examples/fee-tariff.json"))) }

func fromAirport(hour int) []Tap {
	return []Tap{{at(hour, 0), Entry, "Airport"}, {at(hour, 10), Exit, "Central"}}
}

func TestAChargeGivesTheEntryFeeThatItPays(t *testing.T) {
	tariff := must(Compile([]byte(feeSource())))
	onTicket := must(tariff.PriceDay(monday, fromAirport(10)))
	if charge := onTicket.Charges[0]; onTicket.Total != 700 || charge.Amount != 700 || charge.EntryFee != 250 {
		t.Errorf("got %+v", onTicket)
	}
	onPass := must(tariff.PriceDay(monday, append(fromAirport(10), fromAirport(14)...)))
	if onPass.Total != 1200 || onPass.Charges[0].EntryFee != 0 || onPass.Charges[1].EntryFee != 0 {
		t.Errorf("got %+v", onPass)
	}
}

func TestABillWithoutEntryFeesIsStoredAsBefore(t *testing.T) {
	stored := string(must(json.Marshal(must(sampleTariff().PriceDay(monday, fromAirport(10))))))
	if strings.Contains(stored, "Fee") {
		t.Errorf("got %s", stored)
	}
}

func TestATicketAndAWeekFromBeforeTheFeeAreStillTaken(t *testing.T) {
	tariff := must(Compile([]byte(feeSource())))
	bill := must(tariff.PriceDayWith(tuesday, fromAirport(24+12), []RunningTicket{visitorTicket(8, 100)}))
	if bill.Total != 120+250 || bill.Charges[0].EntryFee != 250 {
		t.Errorf("got %+v", bill)
	}
	bill = must(tariff.PriceDayInWeek(january(5), fromAirport(5*24+12), nil, thursdaysWeek()))
	if bill.Total != 180 || bill.Charges[0].EntryFee != 0 {
		t.Errorf("got %+v", bill)
	}
}

func TestAFeeAtAnUnknownStopRefusesTheTariff(t *testing.T) {
	_, err := Compile([]byte(strings.Replace(feeSource(), `{"Airport"`, `{"Stadium"`, 1)))
	if !errors.Is(err, ErrInvalidTariff) || !strings.Contains(err.Error(), "Stadium") {
		t.Errorf("got %v", err)
	}
}
