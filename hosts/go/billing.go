package main

import (
	"errors"
	"fmt"
	"maps"
	"slices"
	"sync"
	"time"

	"stet/steward"
)

// Billing is a small billing service. Its maps stand for database tables, and its lock for the
// transaction that saves an account together with its instructions.
type Billing struct {
	policy steward.Policy

	mu     sync.Mutex
	lines  map[string]*line
	outbox []Job
}

type line struct {
	customer     steward.Customer
	savedAccount string
	nextCheck    *time.Time
	// Each queued notice of an installment, by its number, as of the latest decision.
	requests map[int]steward.InstructionRequestInstallment
}

// A Job is an instruction that's waiting to be carried out for a phone number.
type Job struct {
	Phone       string
	Instruction steward.Instruction
}

func NewBilling(policy steward.Policy) *Billing {
	return &Billing{policy: policy, lines: map[string]*line{}}
}

// Open starts an account for a phone number.
func (b *Billing) Open(phone string, zone steward.Zone, customer steward.Customer) error {
	b.mu.Lock()
	defer b.mu.Unlock()
	if b.lines[phone] != nil {
		return fmt.Errorf("%s already has an account", phone)
	}

	account, err := steward.NewAccount(zone)
	if err != nil {
		return err
	}
	defer account.Close()
	saved, err := account.Save()
	if err != nil {
		return err
	}
	b.lines[phone] = &line{customer: customer, savedAccount: saved}
	return nil
}

// Report records events and queues whatever they call for. One that's refused drops only itself,
// and the error joins every refusal.
func (b *Billing) Report(phone string, now time.Time, events ...steward.Event) error {
	b.mu.Lock()
	defer b.mu.Unlock()
	return b.update(phone, now, events)
}

// RunDue decides for every account whose next check has come.
func (b *Billing) RunDue(now time.Time) error {
	b.mu.Lock()
	defer b.mu.Unlock()

	var errs []error
	for _, phone := range slices.Sorted(maps.Keys(b.lines)) {
		if due := b.lines[phone].nextCheck; due != nil && !due.After(now) {
			errs = append(errs, b.update(phone, now, nil))
		}
	}
	return errors.Join(errs...)
}

// TakeJobs empties the outbox, oldest first. It leaves out the jobs that a later one calls off. The
// notice of an installment asks for what's left of it, and is left out if that's nothing.
func (b *Billing) TakeJobs() []Job {
	b.mu.Lock()
	defer b.mu.Unlock()

	var jobs []Job
	later := map[string][]steward.Instruction{}
	for _, job := range slices.Backward(b.outbox) {
		if request, ok := job.Instruction.(steward.InstructionRequestInstallment); ok {
			requests := b.lines[job.Phone].requests
			request = requests[request.Notice]
			delete(requests, request.Notice)
			if request.Remainder == 0 {
				continue
			}
			job.Instruction = request
		}
		callsOff := func(next steward.Instruction) bool { return withdraws(next, job.Instruction) }
		if !slices.ContainsFunc(later[job.Phone], callsOff) {
			jobs = append(jobs, job)
		}
		later[job.Phone] = append(later[job.Phone], job.Instruction)
	}
	slices.Reverse(jobs)
	b.outbox = nil
	return jobs
}

func (b *Billing) update(phone string, now time.Time, events []steward.Event) error {
	row := b.lines[phone]
	if row == nil {
		return fmt.Errorf("%s has no account", phone)
	}

	account, err := steward.LoadAccount(row.savedAccount)
	if err != nil {
		return err
	}
	defer account.Close()

	var errs []error
	for _, event := range events {
		errs = append(errs, account.Report(b.policy, event, now))
	}
	decision, err := b.decide(phone, account, now)
	if err != nil {
		return errors.Join(append(errs, err)...)
	}
	saved, err := account.Save()
	if err != nil {
		return errors.Join(append(errs, err)...)
	}
	requests, err := b.currentRequests(row, account, now)
	if err != nil {
		return errors.Join(append(errs, err)...)
	}

	if slices.ContainsFunc(events, isAgreement) {
		status, err := account.Status(b.policy, row.customer, now)
		if err != nil {
			return errors.Join(append(errs, err)...)
		}
		b.dropAgreedNotices(phone, status.Agreements)
	}

	row.savedAccount, row.nextCheck, row.requests = saved, decision.NextCheck, requests
	for _, instruction := range decision.Instructions {
		b.outbox = append(b.outbox, Job{phone, instruction})
		if request, ok := instruction.(steward.InstructionRequestInstallment); ok {
			row.requests[request.Notice] = request
		}
	}
	return errors.Join(errs...)
}

// decide makes a decision. If that calls off retries that are still queued, TakeJobs will leave them
// out, so it reports them as dropped and decides again.
func (b *Billing) decide(phone string, account *steward.Account, now time.Time) (steward.Decision, error) {
	customer := b.lines[phone].customer
	first, err := account.Decide(b.policy, customer, now)
	if err != nil {
		return first, err
	}

	hasDropped := false
	for _, instruction := range first.Instructions {
		callOff, ok := instruction.(steward.InstructionCallOffRetry)
		isItsRetry := func(job Job) bool { return job.Phone == phone && withdraws(callOff, job.Instruction) }
		if ok && slices.ContainsFunc(b.outbox, isItsRetry) {
			drop := steward.EventRetryDropped{Invoice: callOff.Invoice, Payment: callOff.Payment}
			if err := account.Report(b.policy, drop, now); err != nil {
				return first, err
			}
			hasDropped = true
		}
	}
	if !hasDropped {
		return first, nil
	}

	second, err := account.Decide(b.policy, customer, now)
	second.Instructions = append(first.Instructions, second.Instructions...)
	return second, err
}

// The library accepts a pointer to an event as it does the event itself.
func isAgreement(event steward.Event) bool {
	switch event.(type) {
	case steward.EventAgreementMade, *steward.EventAgreementMade:
		return true
	}
	return false
}

// dropAgreedNotices drops the notices that were queued before their invoices went into an agreement.
// They would ask for the whole debt.
func (b *Billing) dropAgreedNotices(phone string, running []steward.RunningAgreement) {
	agreed := map[string]bool{}
	for _, agreement := range running {
		for _, invoice := range agreement.Invoices {
			agreed[invoice] = true
		}
	}
	b.outbox = slices.DeleteFunc(b.outbox, func(job Job) bool {
		var invoice string
		switch it := job.Instruction.(type) {
		case steward.InstructionRemind:
			invoice = it.Invoice
		case steward.InstructionWarn:
			invoice = it.Invoice
		case steward.InstructionOffer:
			invoice = it.Invoice
		}
		return job.Phone == phone && agreed[invoice]
	})
}

// currentRequests brings a line's queued notices of installments up to date. One with nothing left
// to ask for is kept, since a pending payment may yet fail before it leaves the queue.
func (b *Billing) currentRequests(row *line, account *steward.Account, now time.Time) (map[int]steward.InstructionRequestInstallment, error) {
	requests := map[int]steward.InstructionRequestInstallment{}
	for notice, request := range row.requests {
		due, err := account.AmountDue(b.policy, request.Agreement, request.Date, now)
		if err != nil {
			return nil, err
		}
		request.Remainder, request.Shares = due.Remainder, due.Shares
		requests[notice] = request
	}
	return requests, nil
}

// withdraws reports whether a new instruction calls off one that hasn't been carried out yet.
func withdraws(instruction, queued steward.Instruction) bool {
	stops := func(invoice string) bool {
		return instruction == steward.InstructionStopCollection{Invoice: invoice}
	}
	switch it := queued.(type) {
	case steward.InstructionRetryCharge:
		return stops(it.Invoice) || instruction == steward.InstructionCallOffRetry{Invoice: it.Invoice, Payment: it.Payment}
	case steward.InstructionRemind:
		return stops(it.Invoice)
	case steward.InstructionWarn:
		return stops(it.Invoice) || instruction == steward.InstructionCancel{}
	case steward.InstructionOffer:
		return stops(it.Invoice) || instruction == steward.InstructionCancel{}
	case steward.InstructionRestrict:
		// Settling its invoice isn't enough, since another may keep the line restricted.
		return instruction == steward.InstructionRestore{}
	}
	return false
}
