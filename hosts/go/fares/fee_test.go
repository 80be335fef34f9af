package fares

import (
	"encoding/json"
	"errors"
	"strings"
	"testing"
)

func fromAirport(hour int) []Tap {
	return []Tap{{at(hour, 0), Entry, "Airport"}, {at(hour, 10), Exit, "Central"}}
}

func TestAChargeGivesTheEntryFeeThatItPays(t *testing.T) {
	tariff := must(Compile([]byte(example("fee-tariff.json"))))
	onTicket := must(tariff.PriceDay(monday, fromAirport(10)))
	if charge := onTicket.Charges[0]; onTicket.Total != 700 || charge.Amount != 700 || charge.EntryFee != 250 {
		t.Errorf("got %+v", onTicket)
	}
	onPass := must(tariff.PriceDay(monday, append(fromAirport(10), fromAirport(14)...)))
	if onPass.Total != 1200 || onPass.Charges[0].EntryFee != 0 || onPass.Charges[1].EntryFee != 0 {
		t.Errorf("got %+v", onPass)
	}
}

func TestAStoredBillWithoutEntryFeesHasNoFieldForThem(t *testing.T) {
	stored := string(must(json.Marshal(must(sampleTariff().PriceDay(monday, fromAirport(10))))))
	if strings.Contains(stored, "Fee") {
		t.Errorf("got %s", stored)
	}
}

func TestARideOnARunningTicketPaysTheFeeAndOneOnAHeldPassDoesNot(t *testing.T) {
	tariff := must(Compile([]byte(example("fee-tariff.json"))))
	bill := must(tariff.PriceDayWith(tuesday, fromAirport(24+12), []RunningTicket{visitorTicket(8, 100)}))
	if bill.Total != 120+250 || bill.Charges[0].EntryFee != 250 {
		t.Errorf("got %+v", bill)
	}
	bill = must(tariff.PriceDayInWeek(january(5), fromAirport(5*24+12), nil, thursdaysWeek()))
	if bill.Total != 180 || bill.Charges[0].EntryFee != 0 {
		t.Errorf("got %+v", bill)
	}
}

func TestAFeeAtAnUnknownStopRefusesTheTariff(t *testing.T) {
	_, err := Compile([]byte(strings.Replace(example("fee-tariff.json"), `{"Airport"`, `{"Stadium"`, 1)))
	if !errors.Is(err, ErrInvalidTariff) || !strings.Contains(err.Error(), "Stadium") {
		t.Errorf("got %v", err)
	}
}
